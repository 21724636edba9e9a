<!doctype html>
<html lang="en">
<head>
  <meta charset="utf-8">
  <meta name="viewport" content="width=device-width, initial-scale=1">
  <title>Kerning Pairs into Classes</title>
  <meta name="description" content="Condense kerning pairs into classes and exceptions, and find the accented letters that were forgotten.">
  <link rel="icon" href="/icon.svg">
  %SCRIPTS%
  %STYLES%
</head>
<body></body>
</html>
