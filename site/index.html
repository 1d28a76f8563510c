<!doctype html>
<html lang="en">
<head>
  <meta charset="utf-8">
  <meta name="viewport" content="width=device-width, initial-scale=1">
  <title>Invoice on the Page</title>
  <meta name="description" content="Type an invoice straight onto the sheet that gets printed.">
  %SCRIPTS%
  %STYLES%
</head>
<body></body>
</html>
