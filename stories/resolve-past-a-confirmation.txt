# The office confirms that Ada is present. That changes no mark, but the teacher's is still left out.
submit room 4B ada=present ben=present
wait 1s
look office 4B
wait 1s
submit office 4B ada=present
wait 1s
submit room 4B ada=absent ben=absent
wait 1s
resolve room 4B
