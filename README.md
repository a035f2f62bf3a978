# pins
Decides whether contacts around a flat shape stop every small slide and turn.
