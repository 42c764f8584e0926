.retests { gap: .4rem; padding-block: .8rem }

ul { display: grid; grid-template-columns: minmax(0, 1fr); gap: .1rem; margin: 0; padding: 0; list-style: none }
li { display: flex; align-items: center; justify-content: space-between; gap: .5rem; margin: 0; line-height: 1.3 }
b { overflow: hidden; font-weight: 600; text-overflow: ellipsis; white-space: nowrap }
