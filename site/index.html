<!doctype html>
<html lang="en">
<head>
  <meta charset="utf-8">
  <meta name="viewport" content="width=device-width, initial-scale=1">
  <title>One Twirl of Spaghetti</title>
  <meta name="description" content="A puzzle on a plate. Twirl the noodles, gather the meatballs and leave the olives.">
  <link rel="icon" href="/icon.svg">
  %SCRIPTS%
  %STYLES%
</head>
<body></body>
</html>
