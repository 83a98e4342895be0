<!doctype html>
<html lang="en">
<head>
  <meta charset="utf-8">
  <meta name="viewport" content="width=device-width, initial-scale=1">
  <title>Blackout at the Night Market</title>
  <meta name="description" content="Blow fuses on purpose to discover how the night market is wired.">
  <link rel="icon" href="/lantern.svg">
  %SCRIPTS%
  %STYLES%
</head>
<body></body>
</html>
