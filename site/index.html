<!doctype html>
<html lang="en">
<head>
  <meta charset="utf-8">
  <!-- A phone's keyboard shortens the page, and so doesn't cover the messages at its foot. -->
  <meta name="viewport" content="width=device-width, initial-scale=1, interactive-widget=resizes-content">
  <title>Gravel Sieve Worksheet</title>
  %SCRIPTS%
  %STYLES%
</head>
<body></body>
</html>
