<!doctype html>
<html lang="en">
<head>
  <meta charset="utf-8">
  <meta name="viewport" content="width=device-width, initial-scale=1">
  <title>Shards for the Serpent</title>
  <meta name="description" content="Break plates, and toss the shards to four mosaic setters before their mortar hardens.">
  %SCRIPTS%
  %STYLES%
</head>
<body></body>
</html>
