<!doctype html>
<html lang="en">
<head>
  <meta charset="utf-8">
  <meta name="viewport" content="width=device-width, initial-scale=1">
  <title>More Guests for Cake</title>
  <meta name="description" content="A logic puzzle: cut one cake into three, four and six fair shares at once.">
  <link rel="icon" href="cherry.svg">
  %SCRIPTS%
  %STYLES%
</head>
<body></body>
</html>
