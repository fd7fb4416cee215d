<!doctype html>
<html lang="en">
<head>
  <meta charset="utf-8">
  <meta name="viewport" content="width=device-width, initial-scale=1">
  <title>Tortoises on Brush Feet</title>
  <meta name="description" content="Comb the bristles under toy tortoises, then rattle the table and watch them creep, circle and jostle.">
  <meta name="theme-color" content="#14241d">
  <link rel="icon" href="/icon.svg">
  %SCRIPTS%
  %STYLES%
</head>
<body></body>
</html>
