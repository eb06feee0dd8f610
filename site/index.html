<!doctype html>
<html lang="en" class="dark">
<head>
  <meta charset="utf-8">
  <meta name="viewport" content="width=device-width, initial-scale=1">
  <meta name="description" content="Thread one punched strip past several combs, forward, backward and upside down, to play a whole duet from as few holes as possible.">
  <link rel="icon" href="icon.svg">
  <title>The Twisted Music Box</title>
  %SCRIPTS%
  %STYLES%
</head>
<body></body>
</html>
