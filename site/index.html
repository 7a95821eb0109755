<!doctype html>
<html lang="en">
<head>
  <meta charset="utf-8">
  <meta name="viewport" content="width=device-width, initial-scale=1">
  <title>The Bonsai's Possible Futures</title>
  <meta name="description" content="Prune a miniature tree, and see what each cut would grow into before you make it.">
  %SCRIPTS%
  %STYLES%
</head>
<body></body>
</html>
