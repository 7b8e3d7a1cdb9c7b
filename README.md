# Brush strokes from a stylus

A TCP server that turns a stylus's movements into brush marks.

    stet build
    tmp/main --listen 127.0.0.1:9000
