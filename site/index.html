<!doctype html>
<html lang="en">
<head>
  <meta charset="utf-8">
  <meta name="viewport" content="width=device-width, initial-scale=1">
  <title>Both Sides of the Stitching</title>
  <meta name="description" content="Sketch a sprig, watch it fill with thread, and flip the hoop to see where the thread really went.">
  <link rel="icon" href="/hoop.svg">
  %SCRIPTS%
  %STYLES%
</head>
<body></body>
</html>
