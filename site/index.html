<!doctype html>
<html lang="en">
<head>
  <meta charset="utf-8">
  <meta name="viewport" content="width=device-width, initial-scale=1">
  <title>The Shop by the Schoolyard</title>
  <meta name="description" content="Sell marbles to sixty children who play for keeps, and keep the craze alive.">
  <link rel="icon" href="/marble.svg">
  %SCRIPTS%
  %STYLES%
</head>
<body></body>
</html>
