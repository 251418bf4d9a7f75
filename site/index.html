<!doctype html>
<html lang="en">
<head>
  <meta charset="utf-8">
  <meta name="viewport" content="width=device-width, initial-scale=1">
  <meta name="description" content="Split even tour parties between prime-sized boats, without stranding the next group.">
  <link rel="icon" href="/icon.svg">
  <title>Two Boats per Party</title>
  %SCRIPTS%
  %STYLES%
</head>
<body></body>
</html>
