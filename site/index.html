<!doctype html>
<html lang="en">
<head>
  <meta charset="utf-8">
  <meta name="viewport" content="width=device-width, initial-scale=1">
  <meta name="description" content="Arc a glowing ball past apartment windows, and carry one chord into the next.">
  <meta name="theme-color" content="#191a45">
  <link rel="icon" href="/icon.svg">
  <title>Chords Across the Courtyard</title>
  %SCRIPTS%
  %STYLES%
</head>
<body></body>
</html>
