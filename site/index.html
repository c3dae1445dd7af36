<!doctype html>
<html lang="en">
<head>
  <meta charset="utf-8">
  <meta name="viewport" content="width=device-width, initial-scale=1">
  <meta name="description" content="Sway a retired dancer’s hips, and find how little motion keeps her hoops up.">
  <meta name="theme-color" content="#0d1b20">
  <link rel="icon" href="/icon.svg">
  <title>Hoops on an Old Dancer</title>
  %SCRIPTS%
  %STYLES%
</head>
<body></body>
</html>
