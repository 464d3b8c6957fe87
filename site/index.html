<!doctype html>
<html lang="en">
<head>
  <meta charset="utf-8">
  <meta name="viewport" content="width=device-width, initial-scale=1">
  <title>Counseling Practice Coder</title>
  <meta name="description" content="Code a trainee counselor’s remarks, and see where two observers disagree.">
  <link rel="icon" href="logo.svg">
  %SCRIPTS%
  %STYLES%
</head>
<body></body>
</html>
