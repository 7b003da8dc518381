# Scanline
A library for C programs that fills a display's scanlines with test patterns, one line at a time.
