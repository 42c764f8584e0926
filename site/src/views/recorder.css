.recorder { display: grid; gap: .9rem }

#recording { display: grid; gap: .8rem; place-content: center; min-height: 11rem; padding: 1rem; border: 2px dashed var(--input); border-radius: .7rem; outline: none; text-align: center }
#recording:focus { border-color: var(--missed) }
#recording:focus .when-blurred, #recording:not(:focus) .when-focused { display: none }
.when-focused::before { content: "● " / ""; color: var(--missed) }
p { margin: 0 }

.caps { display: flex; flex-wrap: wrap; justify-content: center; gap: .4rem; min-height: 1.9rem }
