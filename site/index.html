<!doctype html>
<html lang="en">
<head>
  <meta charset="utf-8">
  <meta name="viewport" content="width=device-width, initial-scale=1">
  <title>Blowhole Organ Coast</title>
  <meta name="description" content="Carve chambers into a sea cliff, and hear the swells and the tide play them.">
  %SCRIPTS%
  %STYLES%
</head>
<body></body>
</html>
