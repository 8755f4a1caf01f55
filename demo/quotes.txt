8=TW1|9=51|55=ACME|268=2|269=bid|270=101.25|269=ask|270=101.3|10=201|8=TW1|9=36|55=BOLT|95=18|96=halted|10=000|soon|10=139|8=TW1|9=33|55=ACME|268=2|269=bid|270=101.26|10=236|8=TW1|9=33|55=ACME|268=1|269=bid|270=901.27|10=236|8=TW1|9=17|55=ACME|268=0|10=233|8=TW1|9=51|55=CRUX|268=2|269=bid|270=-0.5|269=ask|270=0.00005|10=238|