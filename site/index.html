<!doctype html>
<html lang="en">
<head>
  <meta charset="utf-8">
  <meta name="viewport" content="width=device-width, initial-scale=1">
  <title>Bend the Glacier</title>
  <meta name="description" content="Cut a few cracks into a slab of ice, so that it hinges open and follows a winding valley.">
  <meta name="theme-color" content="#12172b">
  <link rel="icon" href="/icon.svg">
  %SCRIPTS%
  %STYLES%
</head>
<body></body>
</html>
