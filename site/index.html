<!doctype html>
<html lang="en">
<head>
  <meta charset="utf-8">
  <meta name="viewport" content="width=device-width, initial-scale=1">
  <title>The Dog Colors It In</title>
  <meta name="description" content="Scribble color into a gappy sketch, and a dog with a long stick spreads it without leaking.">
  <link rel="icon" href="/dog.svg">
  %SCRIPTS%
  %STYLES%
</head>
<body></body>
</html>
