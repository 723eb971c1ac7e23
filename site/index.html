<!doctype html>
<html lang="en">
<head>
  <meta charset="utf-8">
  <meta name="viewport" content="width=device-width, initial-scale=1">
  <title>The Ever Faster Restaurant</title>
  <meta name="description" content="Set a rhythm on the tables of a revolving restaurant, and hear it speed up forever.">
  <link rel="icon" href="icon.svg">
  %SCRIPTS%
  %STYLES%
</head>
<body></body>
</html>
