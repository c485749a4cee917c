<!doctype html>
<html lang="en">
<head>
  <meta charset="utf-8">
  <meta name="viewport" content="width=device-width, initial-scale=1">
  <meta name="description" content="Step through writes and rebuilds on a toy disk array, and see when parity saves the data and when it fails.">
  <title>Rebuilding a Failed Disk</title>
  %SCRIPTS%
  %STYLES%
</head>
<body></body>
</html>
