<!doctype html>
<html lang="en">
<head>
  <meta charset="utf-8">
  <meta name="viewport" content="width=device-width, initial-scale=1">
  <title>Lighting a Bowl of Soup</title>
  <meta name="description" content="Move a window, a white card and a camera around a dish, to learn where shine comes from and what makes a shadow soft.">
  %SCRIPTS%
  %STYLES%
</head>
<body></body>
</html>
