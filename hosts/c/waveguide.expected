root at 1.380536
root at 4.113741
root at 6.693645
blowup from 1.570795 to 1.570802 (8 samples)
blowup from 4.712385 to 4.712392 (8 samples)
undefined from 7.300000 to 9.000000 (19 samples)
114 calls
