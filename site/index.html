<!doctype html>
<html lang="en">
<head>
  <meta charset="utf-8">
  <meta name="viewport" content="width=device-width, initial-scale=1">
  <title>Ski Lift Queue Maze</title>
  <meta name="description" content="Plan the fences in front of a ski lift, and see who waits longest.">
  %SCRIPTS%
  %STYLES%
</head>
<body></body>
</html>
