<!doctype html>
<html lang="en">
<head>
  <meta charset="utf-8">
  <meta name="viewport" content="width=device-width, initial-scale=1">
  <title>Floors Waiting for Trades</title>
  <meta name="description" content="See each trade climb a tower, who was blocked, who set the pace and where rooms stood empty.">
  <link rel="icon" href="/icon.svg">
  %SCRIPTS%
  %STYLES%
</head>
<body></body>
</html>
