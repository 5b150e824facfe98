# Parts for Whoever Shows Up

An HTTP sheet music store that fills each band member's folder from the available parts, covering
essential lines when players are absent.
