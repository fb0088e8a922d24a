# farpoints
A Barnes-Hut quadtree and octree for Stet. It adds up the influence of many weighted points under your own falloff law, and saves time by taking distant groups as one.
