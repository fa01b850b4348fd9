round,A,B,C,D
1,114.1,113.8,114,114.3
2,116.4,,116.6,116.5
3,116.1,115.8,115.9,116.2
4,117.0,116.9,117.2,117.1
