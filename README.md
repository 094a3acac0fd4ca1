# Royalties by Words Read

An HTTP service that divides each subscriber's fee among the authors whose words they newly read.
