<!doctype html>
<html lang="en">
<head>
  <meta charset="utf-8">
  <meta name="viewport" content="width=device-width, initial-scale=1">
  <title>Seismometer Response Reader</title>
  <meta name="description" content="Plots a poles-and-zeros file, checks its scaling, and explains what is wrong with it.">
  %SCRIPTS%
  %STYLES%
</head>
<body></body>
</html>
