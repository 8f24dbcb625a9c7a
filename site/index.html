<!doctype html>
<html lang="en">
<head>
  <meta charset="utf-8">
  <meta name="viewport" content="width=device-width, initial-scale=1">
  <title>Stowaway on the Airship</title>
  <meta name="description" content="Roam a cutaway airship, and use its tilt to find the one person who is missing from the manifest.">
  <link rel="icon" href="/icon.svg">
  %SCRIPTS%
  %STYLES%
</head>
<body></body>
</html>
