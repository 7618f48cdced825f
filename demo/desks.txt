# name   stores   overlap  channels
touring  changes  latest   24
house    scenes   highest  24
studio   changes  highest  12
arena    changes  latest   600
