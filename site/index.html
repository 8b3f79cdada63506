<!doctype html>
<html lang="en">
<head>
  <meta charset="utf-8">
  <meta name="viewport" content="width=device-width, initial-scale=1">
  <title>Written on the Shell</title>
  <meta name="description" content="Keep a garden tortoise for a hundred years, and read each one in the rings of her shell.">
  %SCRIPTS%
  %STYLES%
</head>
<body></body>
</html>
