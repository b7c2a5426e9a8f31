<!doctype html>
<html lang="en">
<head>
  <meta charset="utf-8">
  <meta name="viewport" content="width=device-width, initial-scale=1">
  <title>Side Chains: build the amino acids from memory</title>
  <meta name="description" content="Build the side chains of the twenty amino acids atom by atom, and see which ones you confuse.">
  <link rel="icon" href="/icon.svg">
  %SCRIPTS%
  %STYLES%
</head>
<body></body>
</html>
