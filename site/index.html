<!doctype html>
<html lang="en">
<head>
  <meta charset="utf-8">
  <meta name="viewport" content="width=device-width, initial-scale=1">
  <title>The Million Lira Paperback</title>
  <meta name="description" content="An essay you can drag, on how the pricing robots of secondhand booksellers spiral upward, race downward or fall into a cycle.">
  %SCRIPTS%
  %STYLES%
</head>
<body></body>
</html>
