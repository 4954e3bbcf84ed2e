<!doctype html>
<html lang="en">
<head>
  <meta charset="utf-8">
  <meta name="viewport" content="width=device-width, initial-scale=1">
  <title>The Last Drop Between Them</title>
  <meta name="description" content="Tend a stalactite and a stalagmite across millennia, and watch the last drop fall between them.">
  %SCRIPTS%
  %STYLES%
</head>
<body></body>
</html>
