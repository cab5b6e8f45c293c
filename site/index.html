<!doctype html>
<html lang="en">
<head>
  <meta charset="utf-8">
  <meta name="viewport" content="width=device-width, initial-scale=1">
  <title>The Lying Chart Puppet</title>
  <meta name="description" content="A puppet turns your honest chart into a misleading one, and his nose measures each trick.">
  %SCRIPTS%
  %STYLES%
</head>
<body></body>
</html>
