.grip { display: grid; touch-action: pan-y pinch-zoom }
