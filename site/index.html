<!doctype html>
<html lang="en">
<head>
  <meta charset="utf-8">
  <meta name="viewport" content="width=device-width, initial-scale=1">
  <title>Blackout at the Night Market</title>
  <meta name="description" content="Blow fuses on purpose to discover how the night market is wired.">
  <link rel="icon" href="/lantern.svg">
  <script>
    // Stet's pages can't start at an address that has a name or a password, so this goes to the one
    // without them. The browser remembers them for a server that asks.
    {
      const address = new URL(document.URL)
      if (address.username || address.password) {
        address.username = address.password = ""
        location.replace(address)
      }
    }
  </script>
  %SCRIPTS%
  %STYLES%
</head>
<body></body>
</html>
