<!doctype html>
<html lang="en">
<head>
  <meta charset="utf-8">
  <meta name="viewport" content="width=device-width, initial-scale=1">
  <title>The Shell of Openings</title>
  <meta name="description" content="Grows your recorded board games into a shell of move sequences.">
  <meta name="theme-color" content="#0a1626">
  <link rel="icon" href="/icon.svg">
  %SCRIPTS%
  %STYLES%
</head>
<body></body>
</html>
