{"limits":[{"min_thin_end":260,"max_bend":15,"max_rot":0},{"min_thin_end":170,"max_bend":30,"max_rot":0},{"min_thin_end":120,"max_bend":50,"max_rot":20},{"min_thin_end":60,"max_bend":120,"max_rot":50}],"offers":[{"length":31,"prices":[135,0,54,34]},{"length":37,"prices":[0,78,56,34]},{"length":43,"prices":[0,100,58,34]},{"length":49,"prices":[140,88,0,34]},{"length":55,"prices":[0,92,0,34]}]}
