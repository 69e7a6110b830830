<!doctype html>
<html lang="en" class="dark">
<head>
  <meta charset="utf-8">
  <meta name="viewport" content="width=device-width, initial-scale=1">
  <meta name="color-scheme" content="dark">
  <meta name="theme-color" content="#060504">
  <meta name="description" content="A backstage key that finds a marionette's slack, snapped or crossed string from how he moves.">
  <title>Marionette Fault Finder</title>
  %SCRIPTS%
  %STYLES%
</head>
<body></body>
</html>
