expect advice(:poplar).contains("At 80 it falls across two plots")
