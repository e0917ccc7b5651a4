<!doctype html>
<html lang="en">
<head>
  <meta charset="utf-8">
  <meta name="viewport" content="width=device-width, initial-scale=1">
  <title>Participant Study Request</title>
  <meta name="description" content="Check that a study's design, credit and consent sheet agree, and see who in the pool could take part.">
  %SCRIPTS%
  %STYLES%
</head>
<body></body>
</html>
