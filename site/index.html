<!doctype html>
<html lang="en">
<head>
  <meta charset="utf-8">
  <meta name="viewport" content="width=device-width, initial-scale=1">
  <title>The Wobbling Honey Extractor</title>
  <meta name="description" content="A puzzle. Swap covered honey frames between trial spins, read the wobble, and balance the drum.">
  <link rel="icon" href="icon.svg">
  %SCRIPTS%
  %STYLES%
</head>
<body></body>
</html>
