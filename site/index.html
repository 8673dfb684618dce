<!doctype html>
<html lang="en">
<head>
  <meta charset="utf-8">
  <meta name="viewport" content="width=device-width, initial-scale=1">
  <title>Stops, Blur and Focus</title>
  <meta name="description" content="An exposure calculator that shows what each trade does to motion blur and the depth in focus.">
  %SCRIPTS%
  %STYLES%
</head>
<body></body>
</html>
