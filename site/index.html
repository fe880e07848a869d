<!doctype html>
<html lang="en">
<head>
  <meta charset="utf-8">
  <meta name="viewport" content="width=device-width, initial-scale=1">
  <meta name="description" content="A campsite puzzle. Every child copies one other tent's flashlight a beat late. Work out who is watching whom.">
  <meta name="theme-color" content="#0b1020">
  <link rel="icon" href="tent.svg">
  <title>Who Watches Which Tent</title>
  %SCRIPTS%
  %STYLES%
</head>
<body></body>
</html>
