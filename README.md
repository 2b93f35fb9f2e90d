# Files the Sick Hosts Share

An HTTP drop box that collects configuration folders from many servers during an outage, and ranks the file differences that separate failing servers from healthy ones.

    stet build && tmp/main
