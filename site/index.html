<!doctype html>
<html lang="en">
<head>
  <meta charset="utf-8">
  <meta name="viewport" content="width=device-width, initial-scale=1">
  <title>Where to Cut the Stem</title>
  <meta name="description" content="A drill for harvester trainees: divide a stem into logs, and see what your habits cost.">
  %SCRIPTS%
  %STYLES%
</head>
<body></body>
</html>
