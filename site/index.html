<!doctype html>
<html lang="en">
<head>
  <meta charset="utf-8">
  <meta name="viewport" content="width=device-width, initial-scale=1">
  <meta name="description" content="A crossword on twelve pentagons, which folds up into a ball as you solve it.">
  <link rel="icon" href="/icon.svg">
  <title>Twelve Words Make a Ball</title>
  %SCRIPTS%
  %STYLES%
</head>
<body></body>
</html>
