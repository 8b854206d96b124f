<!doctype html>
<html lang="en">
<head>
  <meta charset="utf-8">
  <meta name="viewport" content="width=device-width, initial-scale=1">
  <title>A Dress for Every Seat</title>
  <meta name="description" content="Twirl a color-shifting dress through a salon, so that each critic sees their favorite shade.">
  %SCRIPTS%
  %STYLES%
</head>
<body></body>
</html>
