<!doctype html>
<html lang="en">
<head>
  <meta charset="utf-8">
  <meta name="viewport" content="width=device-width, initial-scale=1">
  <meta name="description" content="A logic puzzle. Find a market's awnings from how wet everyone gets on the way to the station.">
  <meta name="theme-color" content="#131b2e">
  <link rel="icon" href="icon.svg">
  <title>The Driest Way Home</title>
  %SCRIPTS%
  %STYLES%
</head>
<body></body>
</html>
