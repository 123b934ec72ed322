<!doctype html>
<html lang="en">
<head>
  <meta charset="utf-8">
  <meta name="viewport" content="width=device-width, initial-scale=1">
  <title>The Dragon’s Sliding Hoard</title>
  <meta name="description" content="A logic puzzle: recover where every treasure lay from two sketches of the hoard after it slid.">
  <meta name="theme-color" content="#140f1f">
  <link rel="icon" href="/icon.svg">
  %SCRIPTS%
  %STYLES%
</head>
<body></body>
</html>
