<!doctype html>
<html lang="en">
<head>
  <meta charset="utf-8">
  <meta name="viewport" content="width=device-width, initial-scale=1">
  <title>Tuning the Fresh Bell</title>
  <meta name="description" content="Shave rings from a newly cast bell until its five tones make a sweet chord. Metal can never be put back.">
  <link rel="icon" href="/bell.svg">
  %SCRIPTS%
  %STYLES%
</head>
<body></body>
</html>
