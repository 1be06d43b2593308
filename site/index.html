<!doctype html>
<html lang="en">
<head>
  <meta charset="utf-8">
  <meta name="viewport" content="width=device-width, initial-scale=1">
  <title>Coverage Register</title>
  <meta name="description" content="A type foundry’s register of which fonts support which languages.">
  %SCRIPTS%
  %STYLES%
</head>
<body></body>
</html>
