<!doctype html>
<html lang="en">
<head>
  <meta charset="utf-8">
  <meta name="viewport" content="width=device-width, initial-scale=1">
  <title>Seeding the Mineral Terraces</title>
  <meta name="description" content="Lay a few twigs below a hot spring, and watch three centuries turn them into dams, pools and waterfalls.">
  %SCRIPTS%
  %STYLES%
</head>
<body></body>
</html>
