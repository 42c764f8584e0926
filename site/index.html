<!doctype html>
<html lang="en">
<head>
  <meta charset="utf-8">
  <meta name="viewport" content="width=device-width, initial-scale=1">
  <title>Hitting the Frame Window</title>
  <meta name="description" content="An input timing trainer for speedrunners. Find the press that sinks your trick, and drill it with a shrinking margin.">
  <link rel="icon" href="/icon.svg">
  %SCRIPTS%
  %STYLES%
</head>
<body></body>
</html>
