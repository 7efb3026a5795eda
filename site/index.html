<!doctype html>
<html lang="en">
<head>
  <meta charset="utf-8">
  <meta name="viewport" content="width=device-width, initial-scale=1">
  <title>Composing Permutations by Hand</title>
  <meta name="description" content="A drill in cycle notation that traces each wrong answer to one element’s journey.">
  %SCRIPTS%
  %STYLES%
</head>
<body></body>
</html>
