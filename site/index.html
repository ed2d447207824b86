<!doctype html>
<html lang="en">
<head>
  <meta charset="utf-8">
  <meta name="viewport" content="width=device-width, initial-scale=1">
  <title>Rulings of the Bowls Club</title>
  <meta name="description" content="Judge a bowling club’s absurd disputes, and have every ruling cited back at you.">
  <link rel="icon" href="/bowl.svg">
  %SCRIPTS%
  %STYLES%
</head>
<body></body>
</html>
