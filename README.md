# Group results with drilldown
A reporting server that combines subsidiaries' figures across currencies and ownership. Each request and each reply is one line of JSON over TCP.
