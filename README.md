# Mountaintop Data Custody

An HTTP service that holds a telescope's nightly files until enough separate sites have confirmed
copies of them.
