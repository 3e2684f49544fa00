<!doctype html>
<html lang="en">
<head>
  <meta charset="utf-8">
  <meta name="viewport" content="width=device-width, initial-scale=1">
  <title>Easy on the Apples</title>
  <meta name="description" content="Pedal a cider press, and know when to stop.">
  %SCRIPTS%
  %STYLES%
</head>
<body></body>
</html>
